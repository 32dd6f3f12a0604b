// The screens and dialogs of a game, from its first winter to its last bow.
import { sampleSave } from "./chromium.mjs";

const screens = ["Lessons", "New acts", "The bill", "Box office", "Big top"];

// Each game is a save, and the buttons to press in it, in order.
const games = [
  {
    presses: [
      ...screens,
      "How to play", "On with the show",
      "Lessons", "Teach Mabel strength", "Teach Mabel magic", "Box office",
      "New acts", "Buy the juggling clubs", "Put Club Passing", "Drop Barrel Walk",
      "Set out on tour", "Print the posters",
    ],
  },
  {
    save: sampleSave,
    presses: [
      ...screens,
      "Human Cannonball", "Light duty for Pip", "Light duty for Mabel", "The Ring of Steel",
      "Skip to the takings", "On to the next town",
      "Skip to the takings", "On to the next town",
      "Skip to the takings", "On to the next town",
      "Skip to the takings", "Take a bow", "Box office",
    ],
  },
];

// Calls `check` with the page after each press, with every row unfolded.
export async function visitEveryScene(open, device, check) {
  for (const { save, presses } of games) {
    const page = await open({ ...device, save });
    for (const words of presses) {
      await page.press(words);
      await page.run(() => document.querySelectorAll(".folding[aria-expanded=false]").forEach(it => it.click()));
      await page.drawn();
      await check(page, `${save ? "the sample save" : "a new game"}, after "${words}"`);
    }

    await page.close();
  }
}
