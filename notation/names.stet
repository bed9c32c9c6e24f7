// The names of the powers of a thousand, which short forms and amounts share.

// Item i stands for 10^(3 * (i + 1)).
pub const names: List<Text> = ["K", "M", "B", "T", "Qa", "Qi", "Sx", "Sp", "Oc", "No", "Dc"]
