// A device's screen, and the part of the plane that it looks at.
import ./definition { Position }

pub type Side = Int where 1 <= it <= 1024
pub type Scale = u32 where it >= 1

pub data Screen { width: Side, height: Side }

// `corner` is at the center of the top left pixel.
pub data View { corner: Position, units_per_pixel: Scale }

// x counts from the left, and y from the top.
pub data Pixel { x: u16, y: u16 }

// Pixels to join with straight lines. A single one is a dot.
pub type Stroke = List<Pixel>

pub spec fn Screen.has(self, pixel: Pixel) -> Bool { pixel.x < @width and pixel.y < @height }

pub spec fn Screen.fits(self, strokes: [Stroke]) -> Bool {
  every stroke in strokes {
    every pixel in stroke { @has(pixel) }
  }
}
