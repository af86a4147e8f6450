import codec
import random { Rng }
import ./recorder

test "the owner's sample codeword is valid, and is the recorder's" {
  message = List.filled_by(223, i => u8(i))
  check = codec.from_hex("4FFB92DD557EC67F27FB8982CF58F8FD028AD117FCEF6B2793D0418826578651")
    else panic("it's hex")
  expect recorder.codeword(message) == message + check
  expect repair(message + check) == message + check
}

fn with_errors(take word: List<u8>, count: Size, edit rng: Rng) -> List<u8> {
  for at in rng.sample(List.filled_by(word.size, i => i), count) {
    word[at] ^= u8(1 + rng.below(255))
  }

  word
}

test "up to 16 wrong bytes are repaired, and more are refused" {
  size = each(2, 17, 100, 222, 223)
  var rng = random.new(size)
  sent = recorder.codeword(rng.bytes(size))
  for count in 0..=34 {
    for _ in 0..20 {
      expect repair(with_errors(sent, count, edit rng))
        == if count <= 16 { some(sent) } else { none }
    }
  }
}

test "a burst of 16 is repaired wherever it is" {
  sent = recorder.codeword(List.filled_by(each(11, 223), i => u8(i)))
  for start in 0..=sent.size - 16 {
    var word = copy sent
    for at in start..start + 16 { word[at] ^= 0xff }
    expect repair(word) == sent
  }
}

test "no repair changes the zeros that aren't sent" {
  // Without its first bytes, this is only a few bytes from a codeword that's too long.
  unsent = each(1, 2, 16)
  zeros = List.filled(each(0, 100), u8(0))
  long = recorder.codeword(List.filled(unsent, u8(9)) + zeros + List.filled(each(11, 107), u8(5)))
  expect repair(long[unsent + zeros.size..]) is none
}

test "a word that's nearer to another codeword becomes that one" {
  // This codeword differs from the one of all zeros in 33 bytes, which is the least that any does.
  other = recorder.codeword([0, 0, 0, 1])
  kept = each(16, 17)
  word = other[..3 + kept] + List.filled(33 - kept, u8(0))
  expect repair(word) == if kept == 17 { other } else { List.filled(36, u8(0)) }
}

test "errors that leave the first syndromes at zero are repaired" {
  // The product of x + root for some of the generator's roots is zero at each of them.
  errors = recorder.generator(each(1..16)).map(byte => recorder.dual(byte))
  var word = List.filled(255, u8(0))
  word[100..100 + errors.size].copy_from(errors)
  expect repair(word) == List.filled(255, u8(0))
}
