// These answers are in saved files, so none of them may be brought up to date.
import crc

test key {
  "12 North Oak Street", "", "02134-1001"  => "2134\n12 n oak st\n"
  "9 St. Mary's Rd N.W.", "", "SW1A 1AA"   => "sw1a1aa\n9 st marys rd nw\n"
  "12-14 Óak Flat Road (Rear)", "N/A", "1" => "1\n12-14 oak flat rd rear\n"
  "1 Elm Apt 4-B", "No. 4 B", "1"          => "1\n1 elm\n4b"
  "1 Elm Suite 4", "Unit 1.2", "1"         => "1\n1 elm\n4-1.2"
  "Flat 4B 1 Elm", "", "1"                 => "1\n1 elm\n4b"
  "Flat 4 Rose Court, Elm", "", "1"        => "1\nelm\n4rose-court"
  "Apartment at 1 Elm", "", "1"            => "1\n1 elm\nat"
  "2 Highway #7", "", "1"                  => "1\n2 hwy\n7"
  "1 Elm", "Apt-4 West", "1"               => "1\n1 elm\napt4west"
}

test "version 1 has just the abbreviations that it always had" {
  pairs = abbreviations.map((word, short) => "{word}={short}")
  expect crc.crc32(0, pairs.join(" ")) == 81859300
}
