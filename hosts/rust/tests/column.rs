use std::process::Command;

#[test]
fn the_program_prints_the_column() {
    let output = Command::new(env!("CARGO_BIN_EXE_column")).output().unwrap();
    assert!(output.status.success());
    assert_eq!(String::from_utf8(output.stdout).unwrap(), include_str!("column.txt"));
}
