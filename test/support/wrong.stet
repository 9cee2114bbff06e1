// How a script says that a compiled switch is wrong.

pub data WrongCode { problem: Text }
