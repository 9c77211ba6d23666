// The screen's colors and measures.

pub const background = "#0b1624"
pub const card = "#142336"
pub const ink = "#f3f6fa"
pub const muted = "#9db0c6"
pub const grid = "#273a52"
pub const extras = "#dde5ee"
pub const others = "#5f7590"
pub const wicket = "#d92b45"

// The teams are blue and amber, which stay distinct for color-blind players.
pub table Side | color: Str | partner_color: Str {
  first        | "#45b5f5"  | "#8f86ff"
  chase        | "#ffb627"  | "#f57a3d"
}

// The width inside a card, which every chart fills.
pub const chart_width = 1120

// The width of each of two things that stand side by side, and where the second begins.
pub const column_width = 540
pub const second_column = chart_width - column_width
