import ./fixtures { rates, written, written_header }

fn rewritten(text: Str) -> Text { written(parse.rate_sheet("rates.csv", text).sheet) }

test "rows go by prefix as text, then by date, and then as they were given" {
  rows = [
    "5,1,1,2027-01-01,",
    "+44,2,1,2027-02-01,first",
    "44,2,1,2027-02-01,second",
    "44,3,1,2027-01-01,",
    "04,4,1,2027-01-01,",
    "*,5,1,2027-03-01,",
  ]
  expect rewritten("prefix,rate,increment,effective,note\n" + rows.join("\n")).lines()[1..] == [
    "*,,5.0000,1/1,2027-03-01,,",
    "04,,4.0000,1/1,2027-01-01,,",
    "44,,3.0000,1/1,2027-01-01,,",
    "44,,2.0000,1/1,2027-02-01,,first",
    "44,,2.0000,1/1,2027-02-01,,second",
    "5,,1.0000,1/1,2027-01-01,,",
  ]
}

test "a sheet in this form is written just as it was read" {
  text = written_header
    + "1,\"Korea, \"\"South\"\"\",0.01025,30/6,0000-01-01,9999-12-31,\"two\nlines, one comma\"\n"
    + "2,+2 mobile,92233720368.54775807,4294967295/1,2027-01-01,,=1+1\n"
    + "3,Côte d'Ivoire,blocked,,2027-01-01,,a;b|c\n"
    + "4,,removed,,2027-01-01,,\n"
    + "5,,0.0000,1/1,2027-01-01,,\n"
  expect rewritten(text) == text
}

test "a note keeps its line breaks, unless its commas would then get the sheet refused" {
  start = "prefix;rate;increment;effective;note\n44;1;60;2027-01-01;"
  expect rewritten(start + "\"a,b,c\r\nd,e,f,g\"").ends_with(",\"a,b,c\r\nd,e,f,g\"\n")

  text = rewritten(start + "\"a,b,c,d\r\ne,f,g,h\"")
  expect text.ends_with(",\"a,b,c,d e,f,g,h\"\n")
  expect rewritten(text) == text
}

test "each rate has just the decimals that are asked for" {
  sheet = rates("rates.csv", [
    "1,0.02000,1,2027-01-01,",
    "2,10,1,2027-01-01,",
    "3,0,1,2027-01-01,",
    "4,blocked,,2027-01-01,",
    "5,removed,,2027-01-01,",
  ])
  for (decimals, expected) in [
    (2, "0.02 10.00 0.00 blocked removed"),
    (3, "0.020 10.000 0.000 blocked removed"),
    (8, "0.02000000 10.00000000 0.00000000 blocked removed"),
  ] {
    expect csv.rows(written(sheet, decimals), ',')[1..].map(row => row[2]).join(" ") == expected
  }
}
