//! Calls the library as a Rust program would.

use stack_photos::{merge, merge_framed_like};
use stet_focus_stack::{stet, Frame, FramingRefusal, Refusal};

#[test]
fn a_refusal_arrives_as_its_own_type() {
    let result = merge(&Frame { width: 2, height: 2 }, &[vec![0; 12], vec![0; 11]]);
    assert!(matches!(result, Err(stet::Error::Failed(Refusal::WrongShotSize(1)))));
}

/// A caller's `match` with no catch-all stops compiling if `Refusal` gains a case.
#[test]
fn a_call_that_names_no_shot_has_just_these_refusals() {
    let Err(stet::Error::Failed(refusal)) = merge(&Frame { width: 2, height: 2 }, &[]) else {
        panic!("an empty stack wasn't refused")
    };
    match refusal {
        Refusal::NoShots => {}
        Refusal::TooManyShots
        | Refusal::WrongShotSize(_)
        | Refusal::WorkspaceTooSmall(_)
        | Refusal::WrongMergedSize(_)
        | Refusal::WrongSourcesSize(_) => panic!("{refusal}"),
    }
}

#[test]
fn an_index_outside_the_stack_is_refused_after_a_wrong_size() {
    let frame = Frame { width: 2, height: 2 };
    let refusal = |size| match merge_framed_like(&frame, &[vec![0; 12], vec![0; size]], 2) {
        Err(stet::Error::Failed(refusal)) => refusal,
        _ => panic!("the call wasn't refused"),
    };
    assert_eq!(refusal(12), FramingRefusal::NoSuchShot(2));
    assert_eq!(refusal(12).to_string(), "there's no shot at index 2 to frame the picture like");
    assert_eq!(refusal(11), FramingRefusal::Unmergeable(Refusal::WrongShotSize(1)));
    assert_eq!(refusal(11).to_string(), Refusal::WrongShotSize(1).to_string());
}

#[test]
fn a_side_outside_its_range_is_rejected() {
    for width in [-1, 0, 65_536] {
        let result = merge(&Frame { width, height: 1 }, &[vec![]]);
        assert!(matches!(result, Err(stet::Error::Call(_))));
    }
}
