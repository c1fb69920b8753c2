// How any of the searches gives up.

// More states or choices are worth trying than the search's limits allow. This never reaches the
// user, who gets TooManyStates only if nothing else can give an answer.
pub data TooManyToTry {}
