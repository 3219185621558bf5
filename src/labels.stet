// The pages' own words, in Mongolian.

pub const library = "Номын сан"
pub const teachers_only = "Зөвхөн багшид"
pub const previous = "Өмнөх"
pub const next = "Дараах"
