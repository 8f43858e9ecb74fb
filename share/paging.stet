pub const sentences_per_page = 50

// The page of the whole manual on which the sentence with this number is.
pub fn page_of(number: Int) -> Int { number.ceil_div(sentences_per_page) }
