// The nine storms: which lines each one brings down, and when. A calm night has no storm.
import ./city { Line }
import ./hours { Minute }

const last_storm = 9

pub type Storm = Int where 1 <= it <= last_storm

// The calm night comes between the last storm and the first.
pub fn storm_after(storm: Storm?) -> Storm? {
  match storm {
    none => 1
    some(number) if number == last_storm => none
    some(number) => number + 1
  }
}

// Every storm strikes at the same five times. `key` books the crew for the line, or sends it.
pub table Strike | minute: Minute | key: Char {
  first          | 120            | '5'
  second         | 210            | '6'
  third          | 300            | '7'
  fourth         | 390            | '8'
  fifth          | 480            | '9'
}

table lines_struck_in(storm: Storm) -> [Line; 5] {
  1 => [:b_f, :e_i, :g_h, :j_k, :b_c]
  2 => [:g_k, :b_f, :g_h, :b_c, :f_j]
  3 => [:a_b, :b_f, :e_i, :g_h, :j_k]
  4 => [:e_i, :a_e, :g_h, :c_g, :j_k]
  5 => [:d_e, :f_g, :g_h, :i_j, :a_b]
  6 => [:g_h, :b_c, :f_j, :a_e, :f_g]
  7 => [:i_j, :b_c, :e_i, :g_k, :a_e]
  8 => [:f_g, :g_k, :a_b, :b_f, :e_i]
  9 => [:g_k, :i_j, :j_k, :a_b, :a_e]
}

pub fn Strike.line_in(self, storm: Storm) -> Line { lines_struck_in(storm)[Int(self)] }

// The line that falls as the clock gets to this minute.
pub fn line_falling_at(minute: Int, storm: Storm?) -> Line? {
  strike = try Strike.all.first_where(each => each.minute == minute)
  strike.line_in(try storm)
}

// The first strike that's still to come.
pub fn strike_after(minute: Int) -> Strike? { Strike.all.first_where(each => each.minute > minute) }
