import ./rules/acts { roles_of }
import ./rules/cover { shortage }
import ./rules/troupe { Troupe }

expect money(1_250_05) == "$1,250.05" and money(0) == "$0.00" and money(-7) == "−$0.07"
expect price_tag(1_200_00) == "$1,200" and price_tag(4_50) == "$4.50"
expect names([]) == "" and names([:pip]) == "Pip"
expect names([:mabel, :pip, :suki]) == "Mabel, Pip and Suki"

expect shortage(roles_of(:hoop), Troupe(), [:suki]).map(explain)
  == some("Nobody available has Tumbling ★★.")

expect shortage(roles_of(:tug), Troupe(), [:pip]).map(explain)
  == some("It takes 2 people for Strength ★ and Clowning ★, and only Bruno could go on.")
