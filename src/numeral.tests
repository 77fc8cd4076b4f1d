import ./format { binary16, binary32 }

fn bits_in(format: Format, text: Str) -> Bits? { (try parse(text)).in_format(format).bits }

test bits_in {
  binary32, "1"                       => 0x3f80_0000
  binary32, "0.1"                     => 0x3dcc_cccd
  binary32, ".5"                      => 0x3f00_0000
  binary32, "2."                      => 0x4000_0000
  binary32, "0X1.8P+1"                => 0x4040_0000
  binary32, "0x1e"                    => 0x41f0_0000
  binary32, "0e999999999"             => 0
  binary32, "inf"                     => 0x7f80_0000
  binary32, "NaN"                     => 0x7fc0_0000
  binary16, "65519.999"               => 0x7bff
  binary16, "65520"                   => 0x7c00
  binary64, "1e999999999"             => 0x7ff0_0000_0000_0000
  binary64, "1e-999999999"            => 0
  binary64, "0x1p-999999999"          => 0
  binary64, "2.4703282292062327e-324" => 0
  binary64, "2.4703282292062328e-324" => 1
}

test "a constant is rounded once, and not by way of binary64" {
  expect bits_in(binary32, "16777217") == 0x4b80_0000
  expect bits_in(binary32, "16777217.00000000000000000000000000000001") == 0x4b80_0001
}

test "zeros can make up for an extreme exponent" {
  expect bits_in(binary64, "1{"0".repeat(900)}e-900") == binary64.one()
  expect bits_in(binary64, "0.{"0".repeat(899)}1e900") == binary64.one()
}

test "a malformed number is refused" {
  text = each("", ".", "1e", "1e+", "1.2.3", "1f", "0x", "0x.p1", "1_0", "+1", "1e99999999999")
  expect parse(text) is none
}

test "decimals are read as the standard library reads them" (digits: u64, power: i16) {
  text = "{digits}e{power % 350}"
  expect bits_in(binary64, text) == (text.to_float() else F64.infinity()).bits()
}

fn expect_reads_back(format: Format, x: Bits) {
  expect bits_in(format, decimal(format, x)) == x
  expect bits_in(format, hexadecimal(format, x)) == x
}

test "a printed value reads back as the same bits" (format: Format, noise: u64) {
  expect_reads_back(format, noise % (format.infinity() + 1))
  expect_reads_back(binary64, (noise *% 0x9e37_79b9_7f4a_7c15) % binary64.infinity())
}

fn texts(format: Format, x: Bits) -> Text {
  "{decimal(format, x)} {hexadecimal(format, x)} {bit_pattern(format, x)}"
}

test texts {
  binary32, 0xc040_0000           => "-3.0 -0x1.8p+1 0xc0400000"
  binary32, 0x8000_0000           => "-0.0 -0.0 0x80000000"
  binary32, 0x3dcc_cccd           => "0.10000000149011612 0x1.99999ap-4 0x3dcccccd"
  binary16, 0x7c01                => "snan snan 0x7c01"
  binary16, 0xfe00                => "-nan -nan 0xfe00"
  binary64, 1                     => "5e-324 0x1p-1074 0x0000000000000001"
  binary64, 0x7fe0_0000_0000_0000 => "8.98846567431158e+307 0x1p+1023 0x7fe0000000000000"
}
