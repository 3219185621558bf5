// Something that the librarian has to correct in one of the library's files.
pub data Mistake { line: Int, message: Text }
