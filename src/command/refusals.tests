// Each mistake's message and exit code, and which one is reported if there are several.
import server/scenarios
import /src/main { Files, expect_refusal, run }

with scenarios

test "a missing option is reported" {
  expect run("-m 1rpm 8 9").stderr.contains("--period")
  expect run("-p moon 8 9").stderr.contains("--motor")
}

test "each other mistake has its own message" {
  expect_refusal("-m 1rpm -p moon", "the box needs at least two gears")
  expect_refusal("-m 1rpm -p moon 20", "the box needs at least two gears")
  expect_refusal("-m 0rpm -p moon 8 9", "--motor has to be more than zero")
  expect_refusal("-m 1rpm -p 0d 8 9", "--period has to be more than zero")
  expect_refusal(
    "-m 5 -p moon 8 9",
    "--motor has to be a speed such as 2.5rpm, or the time of one turn such as 12h",
  )

  expect_refusal(
    "-m 1rpm -p soon 8 9",
    "--period has to be moon, pregnancy, term or a time such as 29d12h44m",
  )

  for teeth in ["0", "-8", "8.5", "8,9"] {
    expect_refusal(
      "-m 1rpm -p moon 20 {teeth}",
      "\"{teeth}\" isn't a tooth count, which is a whole number from 1 to 1625",
    )
  }
}

test "numbers are accepted up to the limits of the arithmetic, and refused past them" {
  too_wide =
    "the ratio of --period to --motor would overflow the arithmetic: in lowest terms, both "
      + "of its parts have to be below 2^63. Use fewer digits, or times that are closer together"
  expect run("-m 1s -p 9223372036854775807s 1 1625").stdout.contains("Ratio   1625:1 ")
  expect run("-m 9223372036854775807s -p 1s 1 1625").stdout.contains("Ratio   1:1625 ")
  expect run("-m 1{"0".repeat(40)}s -p 2{"0".repeat(40)}s 1 2").stdout.contains("exact")
  expect_refusal("-m 1s -p 9223372036854775808s 1 2", too_wide)
  expect_refusal("--motor 1s --period 9223372036854775808s 1 1625", too_wide)
  expect_refusal("-m 9223372036854775808s -p 1s 1 2", too_wide)
  expect_refusal("-m 1s -p 1.00000000000000000001s 1 2", too_wide)
  for teeth in ["1626", "65537", "99999999999999999999999"] {
    expect_refusal(
      "-m 1s -p 2s 1 {teeth}",
      "a gear of {teeth} teeth would overflow the arithmetic: the limit is 1625",
    )
  }
}

test "a bad pitch is refused, and so is a box in which no two gears mesh" {
  expect_refusal("--motor 1rph --period moon 10@m1", "the box needs at least two gears")
  expect_refusal(
    "--motor 1rph --period moon 10@m1 60@lego 24",
    "no two gears in the box mesh, as each has a different pitch",
  )

  expect_refusal(
    "--motor 1rph --period moon 10 60 24@",
    "\"24@\" has a bad pitch: a pitch is 1 to 20 ASCII letters, digits, dots or hyphens",
  )

  expect_refusal(
    "--motor 1rph --period moon @m1 10 60",
    "\"@m1\" doesn't start with a tooth count, which is a whole number from 1 to 1625",
  )
}

test "any other way is refused, if it's the one that counts" {
  message = "--turn has to be same or opposite"
  for turn in ["--turn clockwise", "-t sam", "-t 12", "--turn=", "-t same -t back"] {
    expect_refusal("--motor 1h --period 4h {turn} 15 60 14 22", message)
  }

  expect run("-m 1h -p 4h -t back -t same 15 60") == run("-m 1h -p 4h -t same 15 60")
}

test "a file's refusal names it" {
  files: Files = [("box.txt", "# drawer 1\n@m1 10 60\n12 @lego 40\n")]
  expect_refusal(
    "--motor 1rph --period moon --box box.txt",
    "box.txt, line 3: \"@lego\" doesn't start with a tooth count, which is a whole number from 1 "
      + "to 1625",
    files,
  )

  expect_refusal(
    "-m 1h -p 2h -b gone.txt 10 20",
    "can't read gone.txt: no such file or folder",
    files,
  )
}

test "a name that's given twice is refused before any file is read" {
  message = "--box drawer.txt is given twice, which would count its gears twice"
  files: Files = [("drawer.txt", "15 60\n"), ("two", "10 30\n")]
  expect_refusal(
    "--motor 1h --period 16h --box drawer.txt --box two --box drawer.txt",
    message,
    files,
  )

  expect_refusal("-m 1h -p 16h -b gone -b drawer.txt --box=drawer.txt", message, files)
}

test "a bad time is reported ahead of any bad gear or file" {
  expect_refusal(
    "--motor 5 --period moon --box gone.txt 10 60 x",
    "--motor has to be a speed such as 2.5rpm, or the time of one turn such as 12h",
  )

  expect_refusal("-m 1h -p 0d --box gone.txt 10 60 x", "--period has to be more than zero")
}

test "the first problem is reported, taking the typed gears and then the files in order" {
  fault = "isn't a tooth count, which is a whole number from 1 to 1625"
  files: Files = [
    ("one", "15 60\n20 40\n22\n"),
    ("two", "10 30\n12 x\n"),
    ("three", "14 28\n"),
    ("four", "y\n"),
  ]

  expect_refusal("-m 1h -p 4h --box one --box two --box three", "two, line 2: \"x\" {fault}", files)
  expect_refusal("-m 1h -p 4h -b two -b four -b gone", "two, line 2: \"x\" {fault}", files)
  expect_refusal("-m 1h -p 4h -b four -b two", "four, line 1: \"y\" {fault}", files)
  expect_refusal(
    "-m 1h -p 4h -b gone -b two -b one",
    "can't read gone: no such file or folder",
    files,
  )

  expect_refusal("-m 1h -p 4h -b gone -b two -b two z", "\"z\" {fault}", files)
}
