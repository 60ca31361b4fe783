// Works out next year's monthly instalments (Article 25 of the Income Tax Law).
import time { YearMonth }

// A return can't be filed before its year has ended.
pub data FiledTooEarly { earliest: YearMonth }

FiledTooEarly is Shown {
  fn text(self) -> Text {
    "filed can't be before {@earliest}, when the next book year begins"
  }
}
