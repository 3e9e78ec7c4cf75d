import browser

// Downloads a comma-separated file. The byte order mark tells Excel that its titles are UTF-8.
pub fn download(sheet: Str, file_name: Str) { Files.download(File(["\u{feff}{sheet}"], file_name)) }
