// The colors that the scenery is painted in.
pub const red: Literal = "#d8433a"
pub const gold: Literal = "#f3c04d"
pub const cream: Literal = "#fff3d9"
pub const teal: Literal = "#35b3a6"
pub const steel: Literal = "#c5d0de"
pub const iron: Literal = "#6c7590"
pub const wood: Literal = "#a8683a"
pub const ink: Literal = "#1d1420"
