//! Runs the built tool on files.

mod tool;

use stack_photos::ppm;
use std::path::{Path, PathBuf};
use std::{collections::BTreeMap, fs, os::unix::fs::symlink};
use stet_focus_stack::Frame;
use tool::{new_folder, run_in};

const FRAME: Frame = Frame { width: 48, height: 32 };
const TINY: Frame = Frame { width: 2, height: 2 };

fn picture(frame: &Frame, byte_at: fn(i64) -> i64) -> Vec<u8> {
    let pixels: Vec<u8> = (0..3 * 48 * 32).map(|at| byte_at(at) as u8).collect();
    ppm::encode(frame, &pixels)
}

/// Runs the tool in a new folder of sample shots. Returns the folder, and what the tool printed.
fn run(test: &str, arguments: &str) -> (PathBuf, Result<String, String>) {
    let folder = new_folder(test);
    fs::write(folder.join("tart.ppm"), picture(&FRAME, |at| at * at / 7)).unwrap();
    fs::write(folder.join("cap.ppm"), picture(&FRAME, |_| 0)).unwrap();
    fs::write(folder.join("tall.ppm"), picture(&Frame { width: 32, height: 48 }, |_| 0)).unwrap();
    symlink("tart.ppm", folder.join("link.ppm")).unwrap();
    let printed = run_in(&folder, arguments);
    (folder, printed)
}

/// It holds just a.ppm, a gray shot of 2 by 2.
fn folder_with_gray_shot(test: &str) -> PathBuf {
    let folder = new_folder(test);
    fs::write(folder.join("a.ppm"), ppm::encode(&TINY, &[128; 12])).unwrap();
    folder
}

/// What each name in a folder holds. A link that leads nowhere holds nothing.
fn contents(folder: &Path) -> BTreeMap<PathBuf, Option<Vec<u8>>> {
    let paths = fs::read_dir(folder).unwrap().map(|entry| entry.unwrap().path());
    paths.map(|path| (path.clone(), fs::read(path).ok())).collect()
}

#[test]
fn an_excluded_shot_is_named_by_its_file() {
    let (folder, printed) = run("excluded", "cap.ppm tart.ppm -o merged.ppm sources.ppm");
    assert_eq!(
        printed.unwrap(),
        "cap.ppm: excluded, because it doesn't match the other shots\ntart.ppm: supplied 100%\n"
    );
    let read = |name| fs::read(folder.join(name)).unwrap();
    assert_eq!(read("merged.ppm"), read("tart.ppm"));
    assert_eq!(ppm::decode(read("sources.ppm")).unwrap().0, FRAME);
}

/// A cake on a dark table, turned clockwise and blurred by a disc. Each pixel is the mean light of
/// two by two points.
fn cake(degrees: f64, blur: i64) -> Vec<u8> {
    let (sine, cosine) = degrees.to_radians().sin_cos();
    let is_cake = |(x, y): &(f64, f64)| {
        (cosine * x + sine * y).abs() < 100.0 && (cosine * y - sine * x).abs() < 70.0
    };
    let disc = (-blur..=blur).flat_map(|x| (-blur..=blur).map(move |y| (x, y)));
    let points: Vec<_> = disc
        .filter(|(x, y)| x * x + y * y <= blur * blur)
        .flat_map(|(x, y)| [0.25, 0.75].map(|part| (x as f64 + part, y as f64)))
        .flat_map(|(x, y)| [0.25, 0.75].map(|part| (x, y + part)))
        .collect();

    let color = |at: i32| {
        let (right, down) = (f64::from(at % 600 - 300), f64::from(at / 600 - 200));
        let count = points.iter().map(|(x, y)| (right + x, down + y)).filter(is_cake).count();
        let share = count as f64 / points.len() as f64;
        [(230.0, 25.0), (200.0, 25.0), (140.0, 28.0)].map(|(cake, table): (f64, f64)| {
            (share * cake.powf(2.2) + (1.0 - share) * table.powf(2.2)).powf(1.0 / 2.2).round() as u8
        })
    };
    let pixels: Vec<u8> = (0..600 * 400).flat_map(color).collect();
    ppm::encode(&Frame { width: 600, height: 400 }, &pixels)
}

#[test]
fn a_shot_that_is_turned_too_far_is_said_to_be_rotated() {
    let folder = new_folder("rotated");
    for (name, degrees, blur) in [("a.ppm", 0.0, 0), ("b.ppm", 0.0, 2), ("c.ppm", 10.0, 0)] {
        fs::write(folder.join(name), cake(degrees, blur)).unwrap();
    }
    let printed = run_in(&folder, "a.ppm b.ppm c.ppm -o m.ppm s.ppm").unwrap();
    assert_eq!(printed.matches(": supplied ").count(), 2, "{printed}");
    assert!(printed.ends_with("c.ppm: excluded, because the camera was rotated\n"), "{printed}");
}

#[test]
fn each_shot_has_its_own_color_in_the_map() {
    let folder = folder_with_gray_shot("colors");
    fs::copy(folder.join("a.ppm"), folder.join("b.ppm")).unwrap();
    for (name, color) in [("a.ppm", [240, 104, 105]), ("b.ppm", [83, 235, 129])] {
        run_in(&folder, format!("--frame-like {name} a.ppm b.ppm -o m.ppm s.ppm")).unwrap();
        assert_eq!(fs::read(folder.join("s.ppm")).unwrap(), ppm::encode(&TINY, &color.repeat(4)));
    }
}

#[test]
fn a_shot_of_another_shape_is_refused() {
    let (folder, printed) = run("shape", "tart.ppm tall.ppm -o merged.ppm sources.ppm");
    assert_eq!(printed.unwrap_err(), "tall.ppm isn't the same size as tart.ppm\n");
    assert!(!folder.join("merged.ppm").exists());
}

#[test]
fn a_shot_that_is_short_or_has_16_bits_is_refused() {
    for file in [ppm::encode(&TINY, &[128; 11]), [&b"P6\n2 2\n65535\n"[..], &[128; 24]].concat()] {
        let folder = folder_with_gray_shot("malformed");
        fs::write(folder.join("bad.ppm"), file).unwrap();
        let before = contents(&folder);
        let printed = run_in(&folder, "a.ppm bad.ppm -o m.ppm s.ppm");
        assert_eq!(printed.unwrap_err(), "bad.ppm isn't an 8-bit binary PPM file\n");
        assert_eq!(contents(&folder), before);
    }
}

#[test]
fn a_shot_that_cannot_be_read_or_a_picture_that_cannot_be_written_is_named() {
    for (arguments, start) in [
        ("a.ppm bad.ppm -o m.ppm s.ppm", "bad.ppm: "),
        ("a.ppm -o nowhere/m.ppm s.ppm", "nowhere/m.ppm: "),
    ] {
        let folder = folder_with_gray_shot("missing");
        let before = contents(&folder);
        let error = run_in(&folder, arguments).unwrap_err();
        assert!(error.starts_with(start), "{error}");
        assert_eq!(contents(&folder), before);
    }
}

#[test]
fn forgetting_the_outputs_overwrites_no_shot() {
    let (_, printed) = run("usage", "tart.ppm tart.ppm tart.ppm cap.ppm");
    assert!(printed.unwrap_err().starts_with("usage: "));
}

#[test]
fn a_name_that_is_not_utf8_is_a_name_like_any_other() {
    use std::{ffi::OsStr, os::unix::ffi::OsStrExt};

    let (folder, _) = run("latin1", "tart.ppm -o merged.ppm sources.ppm");
    let name = OsStr::from_bytes(b"cr\xe8me.ppm");
    fs::rename(folder.join("tart.ppm"), folder.join(name)).unwrap();
    let printed = run_in(&folder, b"cr\xe8me.ppm -o merged.ppm sources.ppm").unwrap();
    assert_eq!(printed, "cr\u{fffd}me.ppm: supplied 100%\n");
}

#[test]
fn the_first_shot_with_that_spelling_frames_the_picture() {
    let arguments = "--frame-like tart.ppm ./tart.ppm tart.ppm tart.ppm -o merged.ppm sources.ppm";
    assert_eq!(
        run("twice", arguments).1.unwrap(),
        "./tart.ppm: supplied 0%\ntart.ppm: supplied 100%\ntart.ppm: supplied 0%\n\
         framed like tart.ppm\n"
    );
}

#[test]
fn a_file_that_is_not_spelled_like_a_shot_cannot_frame_the_picture() {
    for name in ["cap.ppm", "missing.ppm", "link.ppm", "tart.ppm", ".//tart.ppm", "merged.ppm"] {
        let arguments = format!("--frame-like {name} ./tart.ppm -o merged.ppm sources.ppm");
        let (folder, printed) = run("unlisted", &arguments);
        let wanted = format!("can't frame like {name}, because it isn't among the shots\n");
        assert_eq!(printed, Err(wanted));
        assert!(!folder.join("merged.ppm").exists() && !folder.join("sources.ppm").exists());
    }
}

#[test]
fn if_the_named_shot_is_excluded_it_says_which_one_frames_the_picture() {
    let arguments = "--frame-like cap.ppm cap.ppm tart.ppm -o merged.ppm sources.ppm";
    assert_eq!(
        run("named_stray", arguments).1.unwrap(),
        "cap.ppm: excluded, because it doesn't match the other shots\ntart.ppm: supplied 100%\n\
         framed like tart.ppm\n"
    );
}

#[test]
fn the_name_after_the_option_is_not_a_shot() {
    for arguments in ["--frame-like", "--frame-like tart.ppm -o merged.ppm sources.ppm"] {
        assert!(run("name_alone", arguments).1.unwrap_err().starts_with("usage: "));
    }
}

#[test]
fn a_shot_that_is_named_as_an_output_is_kept() {
    let (folder, printed) = run("overwrite", "tart.ppm cap.ppm -o merged.ppm tart.ppm");
    assert_eq!(printed.unwrap_err(), "tart.ppm would overwrite tart.ppm\n");
    assert_eq!(fs::read(folder.join("tart.ppm")).unwrap(), picture(&FRAME, |at| at * at / 7));
}

/// Two shots that match, an old file, a hard link to each of the last two, and a symbolic link to a
/// file that isn't there yet.
fn folder_with_links(test: &str) -> PathBuf {
    let folder = new_folder(test);
    fs::write(folder.join("a.ppm"), picture(&FRAME, |at| at * at / 7 % 200)).unwrap();
    fs::write(folder.join("b.ppm"), picture(&FRAME, |at| at * at / 7 % 200 + 1)).unwrap();
    fs::write(folder.join("old.ppm"), "old").unwrap();
    fs::hard_link(folder.join("b.ppm"), folder.join("kept.ppm")).unwrap();
    fs::hard_link(folder.join("old.ppm"), folder.join("twin.ppm")).unwrap();
    symlink("new.ppm", folder.join("latest.ppm")).unwrap();
    folder
}

#[test]
fn an_output_that_is_linked_to_a_shot_or_to_the_other_output_is_refused() {
    for (outputs, refusal) in [
        ("kept.ppm map.ppm", "kept.ppm would overwrite b.ppm\n"),
        ("merged.ppm kept.ppm", "kept.ppm would overwrite b.ppm\n"),
        ("old.ppm twin.ppm", "twin.ppm would overwrite old.ppm\n"),
        ("new.ppm latest.ppm", "latest.ppm would overwrite new.ppm\n"),
        ("latest.ppm new.ppm", "new.ppm would overwrite latest.ppm\n"),
    ] {
        let folder = folder_with_links("linked");
        let before = contents(&folder);
        assert_eq!(run_in(&folder, format!("a.ppm b.ppm -o {outputs}")), Err(refusal.into()));
        assert!(contents(&folder) == before, "{outputs}");
    }
}

#[test]
fn a_link_to_a_file_that_is_not_there_yet_is_a_good_output() {
    let folder = folder_with_links("dangling");
    let printed = run_in(&folder, "a.ppm b.ppm -o latest.ppm map.ppm").unwrap();
    assert!(!printed.contains("excluded"), "{printed}");
    run_in(&folder, "a.ppm b.ppm -o merged.ppm map.ppm").unwrap();
    assert!(
        fs::read(folder.join("new.ppm")).unwrap() == fs::read(folder.join("merged.ppm")).unwrap()
    );
}

/// Makes every kind of other name for a file, which needn't exist. Returns them all, with its own.
fn make_names(folder: &Path, file: &str) -> Vec<String> {
    let link = |target: &Path, name: String| {
        symlink(target, folder.join(&name)).unwrap();
        name
    };
    let mut names = vec![
        file.to_string(),
        format!("./{file}"),
        format!("../{}/{file}", folder.file_name().unwrap().to_str().unwrap()),
        format!("inner/../{file}"),
        format!("here/{file}"),
        link(&folder.join(file), format!("absolute-{file}")),
        link(&Path::new("..").join(file), format!("inner/up-{file}")),
        link(&Path::new("inner").join(format!("up-{file}")), format!("chain-{file}")),
    ];
    if folder.join(file).exists() {
        fs::hard_link(folder.join(file), folder.join(format!("hard-{file}"))).unwrap();
        names.push(format!("hard-{file}"));
        names.push(link(Path::new(&format!("hard-{file}")), format!("to-hard-{file}")));
    }
    names
}

#[test]
fn under_any_names_it_writes_two_files_that_are_not_shots_or_else_nothing() {
    let (shot, cap) = (picture(&FRAME, |at| at * at / 7), picture(&FRAME, |_| 0));
    let set_up = || {
        let folder = new_folder("names");
        fs::create_dir(folder.join("inner")).unwrap();
        symlink(".", folder.join("here")).unwrap();
        fs::write(folder.join("shot"), &shot).unwrap();
        fs::write(folder.join("cap"), &cap).unwrap();
        fs::write(folder.join("old"), &shot[..20]).unwrap();

        // The last two aren't there yet, and share either their folder or their name with "new".
        let many = ["shot", "old", "new"].map(|file| (file, make_names(&folder, file)));
        let single = ["cap", "other", "inner/new"].map(|file| (file, vec![file.to_string()]));
        let files = many.into_iter().chain(single);
        let names: Vec<_> =
            files.flat_map(|(file, all)| all.into_iter().map(move |name| (file, name))).collect();
        (folder, names)
    };
    let is_shot = |file| ["shot", "cap"].contains(file);

    let (_, names) = set_up();
    for (merged_file, merged) in &names {
        for (sources_file, sources) in &names {
            let (folder, _) = set_up();
            let everything = || (contents(&folder), contents(&folder.join("inner")));
            let before = everything();
            let arguments = format!("chain-shot cap -o {merged} {sources}");
            let printed = run_in(&folder, &arguments);
            let read = |name: &str| fs::read(folder.join(name)).unwrap();
            if is_shot(merged_file) || is_shot(sources_file) || merged_file == sources_file {
                let blamed = if is_shot(merged_file) { merged } else { sources };
                let is_named = |error: String| error.starts_with(&format!("{blamed} would"));
                assert!(printed.is_err_and(is_named) && everything() == before, "{arguments}");
            } else {
                assert!(printed.is_ok() && read(merged) == shot, "{arguments}");
                assert!(read("shot") == shot && read("cap") == cap, "{arguments}");
                assert!(
                    read(sources) != shot && ppm::decode(read(sources)).is_some(),
                    "{arguments}"
                );
            }
        }
    }
}
