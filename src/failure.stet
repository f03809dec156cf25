// Why a run stopped. Each case holds the message for the user.
pub type Failure = bad_input(Text) | write_failed(Text)
