import smtp

// All but the first are from RFC 3492, section 7.1.
test accented {
  "XN--BCHER-KVA.Example"                        => "bücher.example"
  "xn--ihqwcrb4cv8a8dqg056pqjye"                 => "他们为什么不说中文"
  "xn--4dbcagdahymbxekheh6e0a7fei0b"             => "למההםפשוטלאמדבריםעברית"
  "xn--proprostnemluvesky-uyb24dma41a"           => "pročprostěnemluvíčesky"
  "xn--hello-another-way--fc4qua05auwb3674vfr0b" => "hello-another-way-それぞれの場所"
}

// These would decode to bucher, bÜcher, a decomposed bücher and ü, or not at all.
test "a label that IDNA wouldn't write is left as it is" {
  label = each(
    "xn--bucher-",
    "xn--bcher-2pa",
    "xn--bucher-xyd",
    "xn---tda",
    "xn--",
    "xn--zz",
    "xn--99999999999999999999a",
  )
  expect accented(label) == label
}

test "any label is read without a panic" (digits: List<u8>, rest: Text) {
  encoded = digits.map(n => "{Char("abcdefghijklmnopqrstuvwxyz0123456789-"[n % 37])}").join("")
  expect not accented("xn--{encoded}.xn--{rest}").is_empty()
}

const letters: List<Char> = "az09üßéčςσжאक한中𠀀".chars.list()

test "a domain comes back from the form in which it's given to the relay" (picks: List<u8>) {
  domain = "a" + picks.map(n => "{letters[n % letters.size]}").join("") + ".example"
  if smtp.Address.parse_international("a@{domain}") is some(address) {
    expect accented(address.with_ascii_domain().as_str()[2..]) == domain
  }
}
