// Why a request wasn't carried out, and the code that the client is sent.
pub table Refusal | code: u8 {
  malformed       | 1  // The bytes aren't a request.
  unknown_scanner | 2  // The setup has no such scanner.
  count_too_large | 3  // The count doesn't fit in the scanner's counter.
  out_of_order    | 4  // Something at least as late has been saved already.
  in_the_future   | 5  // The time is well ahead of the server's clock.
  unavailable     | 6  // The store failed, or the server is full. A write may have been saved.
  too_old         | 7  // The server no longer knows, or never knew, where the sheet was at that time.
  reel_taken      | 8  // A reel has that number, and can't be corrected to that time.
  unknown_reel    | 9  // No turn-up has named that reel.
  not_reached     | 10  // The scanners' readings haven't reached the reel's start yet.
  still_winding   | 11  // The reel has no outside yet.
  unknown_defect  | 12  // The reel lists no defect at just that place.
}
