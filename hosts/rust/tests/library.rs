//! Calls the library as a Rust program would.

use stack_photos::merge;
use stet_focus_stack::{stet, Frame, Refusal};

#[test]
fn a_refusal_arrives_as_its_own_type() {
    let result = merge(&Frame { width: 2, height: 2 }, &[vec![0; 12], vec![0; 11]]);
    assert!(matches!(result, Err(stet::Error::Failed(Refusal::WrongShotSize(1)))));
}

#[test]
fn a_side_outside_its_range_is_rejected() {
    for width in [-1, 0, 65_536] {
        let result = merge(&Frame { width, height: 1 }, &[vec![]]);
        assert!(matches!(result, Err(stet::Error::Call(_))));
    }
}
