// From the text of a number to a decimal, by rounding it once.

part of refractivity

// A number that another program worked out often has many more digits than were measured.
fn read_rounded<D: Decimal>(text: Str) -> D? {
  if D.read(text) is some(exact) { return exact }
  D.from_float(try to_float_truncated(without_excess_places(text, D.places + 1)), :half_up)
}

// Only the first place that's dropped decides the rounding, and a short number is quicker to read.
// Anything but digits around a point is left as it is.
fn without_excess_places(text: Str, places: Size) -> Str {
  point = text.skip(0, digits)
  is_plain = text.get(point) == '.' and text.skip(point + 1, digits) == text.size
  if is_plain { text.first_bytes(point + 1 + places) } else { text }
}

// Drops the digits that a float can't hold. Otherwise a number would be rounded twice, and
// 315.23449999999997 would become 315.2345 and then 315.235.
fn to_float_truncated(text: Str) -> F64? {
  excess = text.skip(0, sign_and_zeros) + digits_in_a_float
  if excess >= text.size { return text.to_float() }
  var bytes = copy text.bytes
  for edit byte in bytes[excess..max(excess, text.find_in(exponent_marks) else text.size)] {
    if byte.is_digit() { byte = '0' }
  }

  bytes.to_float()
}

const digits_in_a_float = 15
const digits = ascii_set("0123456789")
const sign_and_zeros = ascii_set("+-0.")
const exponent_marks = ascii_set("eE")
