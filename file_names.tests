test file_name {
  "EM-200 rev 1.2" => "EM-200 rev 1.2.txt"
  "Zähler"         => "Zähler.txt"
  "EM-200/B"       => "EM-200_B.txt"
  "../../etc/x"    => "_._.._etc_x.txt"
  "C:\\meter\n"    => "C__meter_.txt"
}
