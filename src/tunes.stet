// The rows that ringers find pleasing enough to have named.
import ./row { Row }

// Queens has the odd bells and then the even ones, and Kings reverses its first half. Tittums takes
// a light bell and a heavy one in turn.
pub table tune_name(digits: Str) -> Str? {
  "321" or "4321" or "54321" or "654321" or "7654321" or "87654321" => "Back rounds"
  "1324" or "13524" or "135246" or "1357246" or "13572468" => "Queens"
  "53124" or "531246" or "7531246" or "75312468" => "Kings"
  "14253" or "142536" or "1526374" or "15263748" => "Tittums"
  "14235"    => "Weasels"
  "341256"   => "Hagdyke"
  "12753468" => "Whittingtons"
  else       => none
}

pub fn name_of(row: Row) -> Text? {
  name = try tune_name(row.digits())
  copy name
}

expect name_of(Row.written("135246")) == "Queens" and name_of(Row.written("135264")) is none
