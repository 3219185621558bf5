// The pages' own words, in Mongolian.

pub const library = "Номын сан"
pub const teachers_only = "Зөвхөн багшид"
pub const found = "Олдсон номууд"
pub const by_word = "Үг хайх"
pub const by_subject = "Хичээлээр"
pub const by_grade = "Ангиар"
pub const contents = "Гарчиг"
pub const opening = "Эхлэл"
pub const previous = "Өмнөх"
pub const next = "Дараах"

pub fn grades(numbers: [Size]) -> Text { "{numbers.map(number => "{number}").join(", ")}-р анги" }

pub fn times(count: Int) -> Text { "{count} удаа" }
