import ./notation { book_of }

fn named(name: Str) -> Int? {
  file_named(book_of("10x2, 8-3, 8+4", before: 3, after: 2), name)?.scan
}

test named {
  "MS7_0041.tif"                 => 41
  "MS7_0041"                     => 41
  "MS7 0041.jp2"                 => 41
  "MS7.0041"                     => 41
  "MS7.2.0041.3fr"               => 41
  `"D:\v1.2\MS7_0041.TIF"`       => 41
  "000000000000000000000041.tif" => 41
  "MS7_019v.tif"                 => 41
  "MS7_019V.tif"                 => 41
  "MS7.19v"                      => 41
  "مخطوط_٠١٩ظ\u{200e}.tif"       => 41
  "MS7_f19r.tif"                 => 40
  "MS7_019R.tif"                 => 40
  "MS7_019و.tif"                 => 40
  "0077.tif"                     => 77
  "0078.tif"                     => none
  "0000.tif"                     => none
  "MS7_000v.tif"                 => none
  "MS7_037r.tif"                 => none
  "MS7_019a.tif"                 => none
  "MS7_019rv.tif"                => none
  "MS7_cover.tif"                => none
  "MS7_0041 (copy).tif"          => none
  "MS7_0041.tif.md5"             => none
  "99999999999999999999999.tif"  => none
  ".tif"                         => none
}

fn pattern_of(name: Str) -> Pattern { (read_name(name) else panic("it ends in a label")).0 }

fn is_alike(name: Str, other: Str) -> Bool { pattern_of(name) == pattern_of(other) }

test is_alike {
  "MS7_0001.tif", "MS7_12.tif"                 => true
  "MS7_0001.tif", "ms7_4R.TIF"                 => true
  "MS7_0001.tif", "\u{200f}MS7_٤ظ\u{200e}.tif" => true
  "MS7.0001", "MS7.٤و"                         => true
  "1.tif", "2v.tif"                            => true
  "MS7_0001.tif", "MS7_0002.tiff"              => false
  "MS7_0001.tif", "MS7_0002"                   => false
  "MS7_0001.tif", "MS7 0002.tif"               => false
  "MS7_0001.tif", "MS07_0002.tif"              => false
  "MS7_0001.tif", "MS٧_0002.tif"               => false
  "É1.tif", "é2.tif"                           => false
  "a/1.tif", "b/2.tif"                         => false
  "a.1", "a2."                                 => false
}

expect names_in("\n a 1.tif \r\n\t\u{a0}\u{200f}\nb.tif") == ["a 1.tif", "b.tif"]
