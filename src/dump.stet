// What a machine records when a program crashes.
must not panic

import ./machine { PageNumber, page_bytes }

// One page of code as it was in memory. The bytes are borrowed from the dump's file.
pub data CodePage { number: PageNumber, bytes: [u8] } where bytes.size == page_bytes
