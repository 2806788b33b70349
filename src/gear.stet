// The gear on a crew's list, and how two items in one rack relate. The ranges are far beyond any
// real rack.

pub type Name = Text where is_name(it)
pub type Unit = Int where 1 <= it <= 1_000  // Unit 1 is at the bottom of the rack.
pub type Grams = Int where 0 <= it <= 10_000_000

// Both ends are included.
pub data Span { bottom: Unit, top: Unit } where bottom <= top

pub data Item { name: Name, span: Span, weight: Grams }

// A name is one word of the protocol, so it can't hold a space or a control character.
fn is_name(text: Str) -> Bool {
  1 <= text.size <= 64 and text.bytes.all(byte => byte is '!'..='~')
}

// Whether the spans overlap or are adjacent.
pub fn Span.touches(self, other: Span) -> Bool {
  @bottom <= other.top + 1 and other.bottom <= @top + 1
}

pub fn Span.includes(self, other: Span) -> Bool { @bottom <= other.bottom and other.top <= @top }

// Whether this item has to be in place before `other` can go in.
pub fn Item.must_precede(self, other: Item) -> Bool {
  @weight > other.weight and @span.bottom < other.span.bottom
}
