// The city of Tallowmere: its districts, its power plants and the lines between them.
//
//     Old Mill - a - b - c - Tide Race
//                |   |   |
//            d - e   f - g - h
//            |   |   |   |
//     Gasworks   i - j - k - Big Bess

pub table District | key: Char | title: Str   | households: Int {
  alder_quay       | 'a'       | "Alder Quay" | 400
  bellfoot         | 'b'       | "Bellfoot"   | 550
  cockle_bay       | 'c'       | "Cockle Bay" | 700
  dyers_row        | 'd'       | "Dyers Row"  | 500
  eelmarket        | 'e'       | "Eelmarket"  | 450
  foxglove         | 'f'       | "Foxglove"   | 1300
  glasshill        | 'g'       | "Glasshill"  | 1700
  highspire        | 'h'       | "Highspire"  | 2900
  inkwell          | 'i'       | "Inkwell"    | 1100
  juniper          | 'j'       | "Juniper"    | 2100
  kiln_end         | 'k'       | "Kiln End"   | 1500
}

// Each plant is wired to the grid through one district.
pub table Plant | key: Char | title: Str  | district: District {
  old_mill      | '1'       | "Old Mill"  | :alder_quay
  gasworks      | '2'       | "Gasworks"  | :dyers_row
  tide_race     | '3'       | "Tide Race" | :cockle_bay
  big_bess      | '4'       | "Big Bess"  | :kiln_end
}

// Lists each line once, from its west or north end.
table has_line_from(start: District, end: District) -> Bool {
  :alder_quay | :bellfoot or :eelmarket  => true
  :bellfoot   | :cockle_bay or :foxglove => true
  :cockle_bay | :glasshill               => true
  :dyers_row  | :eelmarket               => true
  :eelmarket  | :inkwell                 => true
  :foxglove   | :glasshill or :juniper   => true
  :glasshill  | :highspire or :kiln_end  => true
  :inkwell    | :juniper                 => true
  :juniper    | :kiln_end                => true
  _           | _                        => false
}

pub fn have_line(a: District, b: District) -> Bool { has_line_from(a, b) or has_line_from(b, a) }

pub const total_households = District.all.sum(district => district.households)
