// A line of an input file that can't be used. Lines are numbered from 1.
pub data BadLine { number: Size, problem: Text }
