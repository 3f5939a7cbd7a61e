// Dates are kept as the number of days since 1970, so that they can be subtracted.
import time

pub type Day = time.DayNumber
