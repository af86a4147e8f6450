"""Adds check bytes and randomizes. It's written from README.md, and not from the server's code."""
import functools
import operator

from .demo import MARKER


def product(a, b):
    """Multiplies in the Reed-Solomon code's field."""
    total = 0
    for bit in reversed(range(8)):
        total = total << 1 ^ (0x187 if total & 0x80 else 0) ^ (a if b >> bit & 1 else 0)
    return total


def dual(element):
    basis = bytes.fromhex("8DEFEC86FA99AF7B")
    return functools.reduce(operator.xor, (basis[i] for i in range(8) if element << i & 0x80), 0)


@functools.cache
def generator_multiples():
    """For each byte, the generator's lower 32 coefficients times it, as one number."""
    generator = [1]
    for j in range(112, 144):
        root = functools.reduce(product, [2] * (11 * j), 1)
        generator = [a ^ product(b, root) for a, b in zip(generator + [0], [0] + generator)]
    rows = {dual(a): bytes(dual(product(a, b)) for b in generator[1:]) for a in range(256)}
    return [int.from_bytes(rows[byte], "big") for byte in range(256)]


def check_bytes(message):
    rest, multiples = 0, generator_multiples()
    for byte in message:
        rest = (rest << 8 & (1 << 256) - 1) ^ multiples[rest >> 248 ^ byte]
    return rest.to_bytes(32, "big")


def coded_stream(marked_frames):
    """The stream for --rs-depth 5 --randomized."""
    bits = [1] * 8
    while len(bits) < 8 * 1275:
        bits.append(bits[-1] ^ bits[-3] ^ bits[-5] ^ bits[-8])
    sequence, stream = int("".join(map(str, bits)), 2), bytearray()
    for marked in marked_frames:
        block = bytearray(marked[4:] + bytes(160))
        for first in range(5):
            block[1115 + first :: 5] = check_bytes(block[first:1115:5])
        stream += MARKER + (int.from_bytes(block, "big") ^ sequence).to_bytes(1275, "big")
    return stream
