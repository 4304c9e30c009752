// Why a request was rejected. The client gets "ERR", its word and its advice.
pub table Rejection | advice: Str {
  unknown           | "that isn't one of your commands"
  usage             | "that command takes other arguments"
  again             | "give both the table and the taster before the word again"
  text              | "send UTF-8 without control characters"
  long              | "that's too long"
  name              | "a name is up to 40 bytes of letters, digits, - and _"
  coffees           | "list 1 to 32 coffees of up to 100 bytes each, with | between them"
  exists            | "you already have a tasting with that name"
  full              | "there's no room for another"
  missing           | "you have no tasting, table or taster with that name"
  denied            | "that key doesn't open a seat"
  taken             | "that name is in use, so give another, or add the word again to replace its key"
  seated            | "a taster with that name is at another table"
  label             | "that isn't a label on your table, and CUPS lists those that are"
  score             | "a score is from 0 to 100, with at most two decimals"
  form              | "give 1 to 12 different names, -100 <= low <= high <= 100, and totals of 0 to 100"
  started           | "someone has been seated, so the form can't change"
  method            | "use MARK and MARKS if the tasting has a form, and SCORE if it hasn't"
  attribute         | "name each attribute at most once, and FORM lists them"
  mark              | "a mark is within the bounds that FORM lists, with at most two decimals"
  unclear           | "a word has what looks like a label inside it, so set that apart or break it up"
  lookalike         | "that seems to have a label, so retype it with 0-9 and A-Z, or break it up"
  spaced            | "that seems to be one of your labels, so write it in one piece, or reword"
  locked            | "that score has unlocked a remark, so it can't change"
  number            | "you haven't been sent a remark with that number"
  unfinished        | "some cups aren't scored, so wait or add the word anyway"
  empty             | "nobody has been seated"
  blind             | "the coffees haven't been revealed yet"
  revealed          | "the coffees have been revealed, so it's too late"
}

// To a client, a bad mark is a bad score, and a misplaced "again" is bad usage. Only the advice
// differs.
pub fn Rejection.word(self) -> Str {
  match self {
    :mark => "score"
    :again => "usage"
    else => @name
  }
}
