// Element sets that the tests of several modules share. Only Vanguard's is real.
import ./tle { ElementSet }

pub const kipepeo = """
  1 99001U 26001A   27006.53412763  .00002000  00000+0  45000-3 0  9997
  2 99001  97.4123  91.2045 0013412 121.5530 238.7021 15.19431276 12348

  """

// This is 2027-01-06T12:49:08Z, the second in which KIPEPEO-1's epoch falls.
pub const kipepeo_epoch = 1_799_239_748

pub const twiga = """
  1 A0002U 26001A   27007.10000000  .00002000  00000+0  31000-3 0  9996
  2 A0002  51.6402 201.3377 0006120  40.1000 320.0500 15.50210044 12341

  """

pub const vanguard = """
  1 00005U 58002B   00179.78495062  .00000023  00000-0  28098-4 0  4753
  2 00005  34.2682 348.7242 1859667 331.7664  19.3264 10.82419157413667

  """

// It's under 100 km in less than two weeks.
pub const jiwe = """
  1 99004U 26001A   27006.50000000  .00002000  00000+0  90000-3 0  9994
  2 99004  51.6000  10.0000 0008000  80.0000 280.0000 16.20000000 12342

  """

pub fn only_set(file: Str) -> ElementSet {
  [set] = tle.parse(file) else panic("there's one set")
  set
}

// Returns a set's two lines with some text replaced, and with checksums that are right again.
pub fn edited(set: Str, from: Str, to: Str) -> Text {
  expect set.contains(from)
  set.replace(from, to)
    .trim()
    .lines()
    .map(line => {
      start = line[..68]
      sum = start.count("-") + List.filled_by(10, digit => digit * start.count("{digit}")).sum()
      "{start}{sum % 10}\n"
    })
    .join("")
}
