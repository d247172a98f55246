// The colors of a desert night. Color alone tells only the quarry's trail from the others, and a
// stale scurry from a fresh one.
import extra/tui { Color, Style }
import ./beetle { Kind }

pub const night: Color = :rgb(14, 16, 34)
pub const moonlight: Color = :rgb(226, 228, 240)
pub const dusk: Color = :rgb(128, 130, 164)
pub const fur: Color = :rgb(255, 208, 138)
pub const dry_grass: Color = :rgb(176, 150, 112)
pub const alarm: Color = :rgb(255, 104, 84)

pub fn on_night(color: Color) -> Style { Style { color, background: night } }

pub data Look { glyph: Str, color: Color, faint_color: Color }

pub table look(kind: Kind) -> Look {
  :darkling => Look { glyph: "●", color: :rgb(120, 204, 255), faint_color: :rgb(88, 126, 156) }
  :scarab   => Look { glyph: "◆", color: :rgb(132, 236, 148), faint_color: :rgb(94, 142, 98) }
  :tiger    => Look { glyph: "■", color: :rgb(240, 148, 255), faint_color: :rgb(150, 100, 156) }
}
