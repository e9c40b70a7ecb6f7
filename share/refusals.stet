// The server refuses a folder that someone may not see in these words, just as one that isn't
// listed. A batch's preview has no verdict on either, so the page gives the same reason itself.
pub const unknown_folder = "That folder isn't on the list, or you haven't been asked about it."
