// Draws numbers at random, but the same ones on every run of a script.
let seed = 1;

export const below = (count) => (seed = (seed * 48271) % 2147483647) % count;
export const between = (low, high) => low + below(high - low + 1);
export const oneOf = (...choices) => choices[below(choices.length)];
