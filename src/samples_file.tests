test "a span is refused just if it's a whole number from 1900 to 2100, however it's written" {
  // These regions come before and after the one that's tried.
  good = `{"years": 1, "events": []}`
  for whole in 1..=10_000 {
    for ending in ["", ".0", "00e-2", ".01", ".999999"] {
      tried = good.replace("1", "{whole}{ending}")
      source = "\{\"regions\": \{\"J\": {good}, \"K\": {tried}, \"L\": {good}}}"
      is_calendar_year = 1900 <= whole <= 2100 and ending != ".01" and ending != ".999999"
      expect (json.try_decode<Samples>(source) is none) == is_calendar_year
    }
  }
}
