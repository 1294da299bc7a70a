import ./samples { unix_model }

test file_name {
  "EM-200 rev 1.2"    => "EM-200 rev 1.2.txt"
  "Zähler"            => "Zähler.txt"
  "EM-200/B"          => "EM-200_B.txt"
  "../../etc/x"       => "_._.._etc_x.txt"
  "C:\\meter\n"       => "C__meter_.txt"
  `a*b?c"d<e>f|g`     => "a_b_c_d_e_f_g.txt"
  "a\u{85}b\u{202e}c" => "a_b_c.txt"
}

test file_name {
  "AUX"    => "_AUX.txt"
  "com1"   => "_com1.txt"
  "Nul.v2" => "_Nul.v2.txt"
  "CON .b" => "_CON .b.txt"
  "COM10"  => "COM10.txt"
  "COM0"   => "COM0.txt"
  "AUX-2"  => "AUX-2.txt"
}

const devices = "CON PRN AUX NUL COM1 COM2 COM3 COM4 COM5 COM6 COM7 COM8 COM9 "
  + "LPT1 LPT2 LPT3 LPT4 LPT5 LPT6 LPT7 LPT8 LPT9"

test "each of Windows's devices gets a _, in any case, before spaces or a dot" {
  for device in devices.words() {
    for lower_bits in 0..8 {
      var name = ""
      for i, byte in device.bytes {
        name.push_char(Char(if (lower_bits >> i) % 2 == 1 { byte.lower_ascii() } else { byte }))
      }

      for ending in ["", " ", "   ", ".", ".a.b", "  .é"] {
        expect file_name(name + ending) == "_{name}{ending}.txt"
      }
    }
  }
}

test "a name that only resembles a device's is left alone" {
  for device in devices.words() {
    for (before, after) in [
      (" ", ""),
      ("_", ""),
      ("a.", ""),
      ("", "0"),
      ("", " b"),
      ("", "\u{a0}"),
    ] {
      expect file_name(before + device + after) == "{before}{device}{after}.txt"
    }
  }

  for name in ["CO", "COM", "LPT", "LPT0", "COM 1", "COMA", "AUX1", "A UX", "COM¹", "CONIN$"] {
    expect file_name(name) == "{name}.txt"
  }
}

test "a device's name is judged after the replacements" {
  expect file_name(each("AUX\t", "AUX:")) == "AUX_.txt"
  expect file_name(".AUX") == "_AUX.txt"
  expect file_name("AUX.a/b") == "_AUX.a_b.txt"
}

test "the _ for Windows counts toward the limit on a name's length" {
  expect file_name("AUX." + "a".repeat(each(246, 247, 5000))) == "_AUX." + "a".repeat(246) + ".txt"
  expect file_name("AUX.a" + "電".repeat(82)) == "_AUX.a" + "電".repeat(81) + ".txt"
}

test "a name that's cut short to a device's gets the _ too" {
  spaced = "AUX" + " ".repeat(247)
  expect file_name(spaced + each(" x", "電")) == "_{spaced}.txt"
  expect file_name(spaced + "x") == "{spaced}x.txt"
}

test "the overview's name gets a _, in any mix of cases" {
  for upper_bits in 0..256 {
    var name = ""
    for i, byte in "overview".bytes {
      name.push_char(Char(if (upper_bits >> i) % 2 == 1 { byte.upper_ascii() } else { byte }))
    }

    expect file_name(name) == "_{name}.txt"
  }
}

test "a name that only resembles the overview's is left alone" {
  name = each(" overview", "overview ", "overview.txt", "overview.2", "overviews", "övervíew")
  expect file_name(name) == "{name}.txt"
}

// Some do for other words, as the Kelvin sign does for a k.
test "no character outside ASCII stands for part of the overview's name on a disk" {
  for code in 128..0x11_0000 {
    c = Char.of(u32(code)) else continue
    key = unicode.name_key("/{c}/")
    expect not overview_name.contains(key[1..key.size - 1])
  }
}

test "the _ for the overview can make two names clash" {
  fleet = ["Overview", "_overview"].map(name => Model { ..unix_model(8), name })
  expect for_fleet(fleet) fails NameClash { first: "Overview", second: "_overview" }
}

test "an ASCII character is kept unless README.md says that it's replaced" {
  for code in 0..128 {
    c = Char(u8(code))
    is_replaced = code < 32 or code == 127 or `/\:*?"<>|`.chars.has(c)
    expect file_name("a{c}b") == if is_replaced { "a_b.txt" } else { "a{c}b.txt" }
  }
}

test "any other character is kept unless it's unsafe to print" (c: Char) {
  if Int(c) < 128 { return }
  expect file_name("a{c}b") == if c.is_unsafe_to_print() { "a_b.txt" } else { "a{c}b.txt" }
}

test "a name that's too long for a disk is cut short, between characters" {
  expect file_name("a".repeat(each(251, 252, 5000))) == "a".repeat(251) + ".txt"
  expect file_name("電".repeat(90)) == "電".repeat(83) + ".txt"
}

test "a clash names both models" {
  fleet = ["a/b", "c", "A_b"].map(name => Model { ..unix_model(8), name })
  expect for_fleet(fleet) fails NameClash { first: "a/b", second: "A_b" }
  expect "{NameClash { first: "a", second: "A" }}"
    == `the models "a" and "A" would share one report file`
}

test "names clash by Unicode's rules for case and accents, beyond Latin letters too" {
  (first, second) = each(("ΟΔΟΣ", "οδος"), ("Maß", "MASS"), ("СЧЁТ", "сче\u{308}т"))
  expect for_fleet([first, second].map(name => Model { ..unix_model(8), name })) fails NameClash(_)
}
