// Why a domain with no ranges has 2^bits combinations.
part of domain

proof fn powers_multiply(width: Int, count: Int) {
  require 0 <= width <= 64, 0 <= count <= 3
  claim (if count > 0 { 1 << width } else { 1 }) * (if count > 1 { 1 << width } else { 1 })
      * (if count > 2 { 1 << width } else { 1 })
    == 1 << (count * width)
}
