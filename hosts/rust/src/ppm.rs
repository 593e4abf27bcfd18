//! Binary PPM files, which need no codec. Most photo tools can convert to and from them.

use stet_focus_stack::Frame;

pub fn encode(frame: &Frame, pixels: &[u8]) -> Vec<u8> {
    [format!("P6\n{} {}\n255\n", frame.width, frame.height).as_bytes(), pixels].concat()
}

/// Returns none unless the file is a whole picture with 8 bits for each channel.
pub fn decode(mut file: Vec<u8>) -> Option<(Frame, Vec<u8>)> {
    let mut rest = file.strip_prefix(b"P6")?;
    let (width, height, brightest) = (number(&mut rest)?, number(&mut rest)?, number(&mut rest)?);
    let (separator, pixels) = rest.split_first()?;
    let size = usize::try_from(width.checked_mul(height)?.checked_mul(3)?).ok()?;
    if brightest != 255 || !separator.is_ascii_whitespace() || pixels.len() != size {
        return None;
    }
    file.drain(..file.len() - size);
    Some((Frame { width, height }, file))
}

/// Reads a number of the header, after any spaces and comments.
fn number(rest: &mut &[u8]) -> Option<i64> {
    *rest = rest.trim_ascii_start();
    while rest.starts_with(b"#") {
        *rest = rest[rest.iter().position(|&byte| byte == b'\n')?..].trim_ascii_start();
    }
    let (digits, after) = rest.split_at(rest.iter().position(|byte| !byte.is_ascii_digit())?);
    *rest = after;
    std::str::from_utf8(digits).ok()?.parse().ok()
}

#[cfg(test)]
mod tests {
    use super::*;

    #[test]
    fn a_header_may_have_comments_and_pixels_may_look_like_spaces() {
        let decoded = decode(b"P6\n# from a camera\n2 1\n255\n\n #123".to_vec());
        assert_eq!(decoded, Some((Frame { width: 2, height: 1 }, b"\n #123".to_vec())));
    }

    #[test]
    fn other_files_are_refused() {
        for file in ["", "P5 1 1 255 a", "P6 1 1 255 ab", "P6 1 1 65535 aabbcc", "P6 1 # 1"] {
            assert_eq!(decode(file.into()), None, "{file}");
        }
    }
}
