// Why a line wasn't carried out, in words for the user. `is_declined` means that nothing was wrong
// with the line, but the user didn't say yes to its question.
pub data Refusal { message: Text, is_declined: Bool = false }
