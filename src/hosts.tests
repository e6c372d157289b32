test "a URL has the checksum that existing stores remember" {
  spelled = `{"host":"a.example","unusual_port":8443,"folders":["eA=="],`
    + `"query":[{"name":"k","value":"1"}]}`
  expect normalize("https://A.example:8443/x/?k=1").checksum() == codec.hex(sha256.sha256(spelled))
}

fn checksum_with(query: Str) -> Checksum {
  normalize(any_url("https://a.example/?{query}") else panic("the test gives a URL")).checksum()
}

fn escaped(bytes: [u8]) -> Text { bytes.map(byte => "%{codec.hex([byte])}").join("") }

test "any query that's UTF-8 has the checksum that existing stores remember" (
  drawn: List<urls.Param>,
) {
  params = drawn + [urls.Param { name: "k", value: each("", "café", "\u{fffd}", "%E8") }]
  query =
    params.map(param => json.object().put("name", param.name).put("value", param.value).finish())
  remembered = json.object().put("host", "a.example").raw("folders", "[]").raw_list("query", query)
  expect checksum_with(urls.build_query(params)) == codec.hex(sha256.sha256(remembered.finish()))
}

// With one more, these can make any character, or any broken one.
type FewBytes = List<u8> where it.size <= 4

test "whatever bytes a query holds, it's one URL in any spelling, and no other query's" (
  drawn: FewBytes,
) {
  var parts = Set<List<u8>>()
  for byte in 0..256 {
    part = drawn + [u8(byte)]
    parts.add(part)

    // These are the texts that might be used to stand for those bytes.
    for text in [part.utf8_lossy(), escaped(part), codec.base64(part)] {
      parts.add(copy text.bytes)
    }
  }

  shape = each("@=1", "k=@", "j=%ff&k=@")
  var seen = Set<Checksum>()
  for part in parts {
    checksum = checksum_with(shape.replace("@", escaped(part)))
    expect checksum == checksum_with(shape.replace("@", part.percent_encode()))
    expect seen.add(checksum)
  }
}
