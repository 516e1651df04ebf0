// The city of Tallowmere: its districts, its power plants and the lines between them.
//
//     Old Mill - a - b - c - Tide Race
//                |   |   |
//            d - e   f - g - h
//            |   |   |   |
//     Gasworks   i - j - k - Big Bess

pub table District | key: Char | title: Str   | households: Int {
  alder_quay       | 'a'       | "Alder Quay" | 400
  bellfoot         | 'b'       | "Bellfoot"   | 550
  cockle_bay       | 'c'       | "Cockle Bay" | 700
  dyers_row        | 'd'       | "Dyers Row"  | 500
  eelmarket        | 'e'       | "Eelmarket"  | 450
  foxglove         | 'f'       | "Foxglove"   | 1300
  glasshill        | 'g'       | "Glasshill"  | 1700
  highspire        | 'h'       | "Highspire"  | 2900
  inkwell          | 'i'       | "Inkwell"    | 1100
  juniper          | 'j'       | "Juniper"    | 2100
  kiln_end         | 'k'       | "Kiln End"   | 1500
}

// Each plant is wired to the grid through one district.
pub table Plant | key: Char | title: Str  | district: District {
  old_mill      | '1'       | "Old Mill"  | :alder_quay
  gasworks      | '2'       | "Gasworks"  | :dyers_row
  tide_race     | '3'       | "Tide Race" | :cockle_bay
  big_bess      | '4'       | "Big Bess"  | :kiln_end
}

// Each line runs from its west or north end.
pub table Line | from: District | to: District {
  a_b          | :alder_quay    | :bellfoot
  a_e          | :alder_quay    | :eelmarket
  b_c          | :bellfoot      | :cockle_bay
  b_f          | :bellfoot      | :foxglove
  c_g          | :cockle_bay    | :glasshill
  d_e          | :dyers_row     | :eelmarket
  e_i          | :eelmarket     | :inkwell
  f_g          | :foxglove      | :glasshill
  f_j          | :foxglove      | :juniper
  g_h          | :glasshill     | :highspire
  g_k          | :glasshill     | :kiln_end
  i_j          | :inkwell       | :juniper
  j_k          | :juniper       | :kiln_end
}

// `end_to_open` relies on this to break a tie.
claim every line: Line { line.from.key < line.to.key }

pub fn Line.joins(self, a: District, b: District) -> Bool {
  @from == a and @to == b or @from == b and @to == a
}

pub fn Line.title(self) -> Text { "{@from.key}–{@to.key}" }

pub const total_households = District.all.sum(district => district.households)
