import ./views/big_top { BigTop }

view Page() {
  <div class="page light">
    <main><BigTop/></main>
  </div>
}
