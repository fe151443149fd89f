import ./samples { secret, signed }

// OpenSSL made this signature, in the way that README.md describes.
const example =
  "hall 2027-01-08T10:00:00Z 500 0 f835964b9f4f9e9b4b283d35c17c9f932b42f965a450f89e7d535e4309521225"

test "a signed reading is read, with or without a line ending" {
  sent = verify(example + each("", "\n", "\r\n"), secret())
  expect sent.meter == "hall" and readings.format_time(sent.reading.time) == "2027-01-08T10:00:00Z"
  expect sent.reading.registers == readings.Registers { imported: 500, exported: 0 }
}

test "a signature covers every field" {
  (part, replacement) = each(("hall", "lab"), ("T10", "T11"), (" 500 ", " 501 "), (" 0 ", " 1 "))
  expect verify(example.replace(part, replacement), secret()) fails :signature
}

test "one meter can't sign for another" {
  expect verify(signed("lab", "hall 2027-01-08T10:00:00Z 500 0"), secret()) fails :signature
}

test "a signature can't be left out or cut short" {
  expect verify(example[..each(0..example.size)], secret()) fails :unsigned
}

test "a malformed message isn't a reading" {
  message = each(
    "",
    "hall 1970-01-01T00:01:00Z 12",
    "hall 1970-01-01T00:01:00Z 12 3 4",
    "hall 1970-01-01T00:01:00Z -12 3",
    "hall 1970-01-01T00:01:00Z 1.5 3",
    "hall 1970-01-01T00:01:00Z 12 1000000000000000",
    "hall yesterday 12 3",
    "Hall 1970-01-01T00:01:00Z 12 3",
  )
  expect verify(signed("hall", message), secret()) fails :syntax
}

test "random bytes are refused" (bytes: List<u8>) { expect verify(bytes, secret()) fails _ }
