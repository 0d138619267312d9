import time { YearMonth }

pub fn month(text: Str) -> YearMonth {
  YearMonth.parse(text) else panic("a test names a real month")
}
