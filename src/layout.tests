const original = Original { collar: "C1", name: "x/a.csv" }
const rex: Place = :worn(Wearing { animal: "Rex", number: 2 })

expect parse("animals/Rex/C1/period-2/x/a.csv") == (original, rex)
expect parse("unworn/C1/x/a.csv") == (original, :unworn)
expect parse("undated/C1/x/a.csv") == (original, :undated)

test "a folder that we wouldn't make isn't taken for a period's" {
  folder = each("photos", "period-", "period-best", "period-0", "period-02", "period-+2")
  expect parse("animals/Rex/C1/{folder}/a.csv") is none
}

test "a file outside the collars' folders has no original" {
  expect parse(each("animals", "animals/Rex/C1/period-2", "unworn/a.csv", "other/C1/a.csv")) is none
}
