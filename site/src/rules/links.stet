// How a link names a road.
import url
import ./journal { Journal }
import ./road { roads }

// What an address gives as its road, which may be any text.
pub fn road_given(address: Str) -> Text? {
  query = try address.cut('#').0.cut('?').1
  url.find_param(query, "road")
}

// A road's number is its seed.
pub fn road_numbered(given: Str) -> Int? {
  spec is_digits = given.size > 0 and every digit in given.bytes { '0' <= digit <= '9' }
  claim (result is not none) == (is_digits and value_of_digits(given, 10) <= 999_999)
  claim if result is some(seed) { seed == value_of_digits(given, 10) }

  given.bytes.parse_digits_max(10, roads - 1)
}

// A link to the page that is at `address`. Only a save that was edited by hand has a seed that no
// link can name.
pub fn link_to(seed: Int, address: Str) -> Text? {
  claim (result is not none) == (0 <= seed <= 999_999)

  // It is the address as far as any query or fragment, and then the road alone.
  claim if result is some(link) {
    end = address.bytes.find_where(c => c == '?' or c == '#') else address.size
    link.bytes == address.bytes[..end] + "?road=" + signed_decimal(seed)
  }

  claim if result is some(link) { road_given(link) == "{seed}" }

  if not 0 <= seed < roads { return none }
  page = address.cut('#').0.cut('?').0
  var query = ""
  url.add_param(edit query, "road", "{seed}")
  proof encodes_as_itself(signed_decimal(seed))
  "{page}?{query}"
}

proof fn encodes_as_itself(word: [u8]) {
  require every c in word { c is '0'..='9' | 'a'..='z' }
  claim url.form_encode(word) == word

  if word.size > 0 { encodes_as_itself(word[1..]) }
}

// Whoever opens a link is dealt the camps of the saga that it came from, whatever its rules.
pub proof fn link_deals_same_camps(journal: Journal, address: Str) {
  claim if link_to(journal.seed, address) is some(link) {
    road_given(link) is some(given)
      and road_numbered(given) is some(seed)
      and seed == journal.seed
      and Journal { seed, rules: :nets, moves: [] }.saga().camps == journal.saga().camps
  }
}

test link_to {
  2027, "https://example.com/"                   => "https://example.com/?road=2027"
  0, "http://example.com:81/loki/?from=mail#top" => "http://example.com:81/loki/?road=0"
  999999, "https://example.com/a%20b#c?road=1"   => "https://example.com/a%20b?road=999999"
  1000000, "https://example.com/"                => none
  -1, "https://example.com/"                     => none
}

test road_given {
  "/?road=2027"             => "2027"
  "/?from=mail&road=007#up" => "007"
  "/?road=1&road=2"         => "1"
  "/?ro%61d=%37"            => "7"
  "/?road="                 => ""
  "/?road"                  => ""
  "/"                       => none
  "/?railroad=1&Road=2"     => none
  "/#?road=1"               => none
}

test road_numbered {
  "0"       => 0
  "007"     => 7
  "999999"  => 999999
  "1000000" => none
  "-0"      => none
  "+1"      => none
  " 1"      => none
  "1\n"     => none
  "1_0"     => none
  "0x10"    => none
  "٧"       => none
  ""        => none
}

expect road_numbered("0".repeat(10_000) + "999999") == 999999
expect road_numbered("18446744073709551617") is none
