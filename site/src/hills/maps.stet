// The map of each hill. A ewe is E and a spring is S. Grass is . or : or *, from thin to lush.
// Bog is ~, a cliff is # and a boulder is o.

pub const home_paddock = """
  . # # # # # # . . . .
  # # : : * * # # . . .
  # : : E * * : : . . .
  # : S : : : : * * . .
  # # : : E : : * * : .
  . # . . : : . : : . .
  . . . * * . . . o . .
  . . . * * : . . . . .
  """

pub const giants_marbles = """
  . . . . . . . . # # # . .
  . . : : o . . # # * # # .
  . o * * : : . : * * : # .
  . : * * : E : : : : : . .
  . . : : : : : S : E : . .
  . . . . : : : : : : . o .
  . . o . . E : . : * * : .
  . . . : : : . . * * * : .
  . . . : * * o . : o : . .
  . . . . : . . . . . . . .
  """

pub const mire_foot = """
  . . # # # # # . . . . . . . .
  . # # * * : # # . . : : . . .
  . # : * * : : : . : * * * : .
  . . : : E : : : : : * * * o .
  . . . : : : S : : E : * : . .
  . o . . : : : : : : : : . . .
  . : : . E : . ~ ~ : * * : . .
  . * * : : . ~ ~ ~ * * * : # .
  . * * * : . : ~ ~ : * * # # .
  . : * o . . . : : : . # # . .
  . . . . . . . . . . . . . . .
  """

pub const raven_scar = """
  . . . # # # # # # . . . . . . . . .
  . . # # * * : : # # # . . . : : . .
  . # # * * * : : : : . . . : * * * .
  . # : : * : : E : . . . . * * * * .
  . . . : : : : : : . . o . : * * : .
  . . . . . : S : : : . . . . : : . .
  ~ ~ . . . : : : : E : . . . . . . .
  ~ ~ ~ . . . : : : : : : . . ~ ~ . .
  . ~ ~ : . E : . . : : . . ~ ~ ~ ~ .
  . : * * : . . . . . : * * : ~ ~ . .
  . * * * * . . o . . * * * * : . . .
  . : * * : . . . . . : * * * # # . .
  . . . . . . . . . . . . # # # . . .
  """

pub const two_springs = """
  . . . . . . . . # # . . . . . . . .
  . . : : : . . . # # . . : * * : . .
  . : * * * : . . # . . : * * * * o .
  . o * * : : . # # . . : : * * : . .
  . . : : E : . # # : . : : E : . . .
  . . . : : : : : # * : : : : : . . .
  . . : S : : * * # # * : : S : : . .
  . . : : : : * * : # * : : : : : : .
  . . . : E : : : . # # . E : : * * .
  ~ ~ . . : : . . . . # . . . : * * .
  ~ ~ ~ : * * : . . . . . . ~ ~ : : .
  . ~ ~ * * * o . . ~ . . ~ ~ ~ ~ . .
  . . . . : . . . ~ ~ ~ . . ~ ~ . . .
  """

pub const bare_tops = """
  . . . . . . . . . . . . . . . . . .
  . : * * : . . . o . . . . : * * : .
  . * * * : . . . . . . . : * * * * .
  . : * o : . . : : : . . . : * o : .
  . . : : . . : E : : : . . . : . . .
  . . . . . : : : * : E : . . . . ~ .
  . ~ ~ . . : : * S * : : . . . ~ ~ ~
  ~ ~ ~ . . : E : * : : . . o . . ~ .
  . ~ . . . . : : : E . . . . . . . .
  . . . : : . . . : : . . : : * : . .
  . . : * * : o . . . . : * * * * : .
  . . * * * * . . ~ ~ . . : * * : . .
  . . . : : . . ~ ~ ~ ~ . . . . . . .
  """

pub const the_stray = """
  . . . . . . . . . ~ ~ . . # # # # .
  . . . : : . . . ~ ~ ~ . # # * * # #
  . . : * * : o . ~ ~ . . : * * E * #
  . # * * * : . . . ~ . . : * * * : #
  # # : * : : . . . . . . . : : : . .
  # : : E : : . . o . . . # # . . . .
  # : : : : : : . . . . . # ~ ~ . . .
  # # : S : E : . . . . . ~ ~ ~ ~ . .
  . # : : : : . . . : : . . ~ ~ . . .
  . . . E : . o . : * * : . . . : : .
  . . o . . ~ ~ . * * * * : . : * * .
  . . . . ~ ~ ~ ~ : * * : o . : * * .
  . . . . . ~ ~ . . . . . . . . . . .
  """

pub const black_moss = """
  . . . . . . . # # # # . . . . . . .
  . . : : . . # # : : # # . . : : . .
  . o * * : . . : : : : . . : * * : .
  . : * * : E : : # # # : . : * * o .
  . . : : : : * * ~ ~ # : : E : : . .
  . . . . : * ~ ~ ~ ~ ~ * : : . . . .
  # . . : : o ~ ~ ~ ~ * * : . . . . .
  # # : S : : * * ~ ~ ~ o : . . : : #
  . # : : : . : * * ~ ~ ~ . . : * * #
  . # # : E . . : * * ~ ~ ~ . * * * .
  . . . . : : . . : : . ~ ~ . : * : .
  . . . : * * : o . . . ~ ~ ~ . o . .
  . . . . : : . . . . . . ~ ~ . . . .
  """
