import ./samples { unix_model }

test file_name {
  "EM-200 rev 1.2"    => "EM-200 rev 1.2.txt"
  "Zähler"            => "Zähler.txt"
  "EM-200/B"          => "EM-200_B.txt"
  "../../etc/x"       => "_._.._etc_x.txt"
  "C:\\meter\n"       => "C__meter_.txt"
  `a*b?c"d<e>f|g`     => "a_b_c_d_e_f_g.txt"
  "a\u{85}b\u{202e}c" => "a_b_c.txt"
}

test "an ASCII character is kept unless README.md says that it's replaced" {
  for code in 0..128 {
    c = Char(u8(code))
    is_replaced = code < 32 or code == 127 or `/\:*?"<>|`.chars.has(c)
    expect file_name("a{c}b") == if is_replaced { "a_b.txt" } else { "a{c}b.txt" }
  }
}

test "any other character is kept unless it's unsafe to print" (c: Char) {
  if Int(c) < 128 { return }
  expect file_name("a{c}b") == if c.is_unsafe_to_print() { "a_b.txt" } else { "a{c}b.txt" }
}

test "a name that's too long for a disk is cut short, between characters" {
  expect file_name("a".repeat(each(251, 252, 5000))) == "a".repeat(251) + ".txt"
  expect file_name("電".repeat(90)) == "電".repeat(83) + ".txt"
}

test "a clash names both models" {
  fleet = ["a/b", "c", "A_b"].map(name => Model { ..unix_model(8), name })
  expect for_fleet(fleet) fails NameClash { first: "a/b", second: "A_b" }
  expect "{NameClash { first: "a", second: "A" }}"
    == `the models "a" and "A" would share one report file`
}

test "names clash by Unicode's rules for case and accents, beyond Latin letters too" {
  (first, second) = each(("ΟΔΟΣ", "οδος"), ("Maß", "MASS"), ("СЧЁТ", "сче\u{308}т"))
  expect for_fleet([first, second].map(name => Model { ..unix_model(8), name })) fails NameClash(_)
}
