// Short ways to write the values that tests need.
import ./clock { Minute, Period }
import ./places { Area, District }

// A time on the day of the storm, such as "09:00".
pub fn at(time: Str) -> Minute { Minute.read("2027-08-10 {time}") else panic("not a time") }

// A period on the day of the storm, such as "09:00-18:00".
pub fn hours(text: Str) -> Period { Period { from: at(text[..5]), to: at(text[6..]) } }

pub fn district(text: Str) -> District { District.read(text) else panic("not a district") }

pub fn area(text: Str) -> Area { Area.read(text) else panic("not an area") }
