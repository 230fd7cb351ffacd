// Tells an app's code from its other files by name.

const code_suffixes: List<Text> = [
  ".so", ".py", ".js", ".mjs", ".cjs", ".rb", ".pl", ".pm", ".php", ".sh", ".jar", ".war", ".class",
]

pub fn has_code_name(path: Str) -> Bool {
  name = path.cut_last('/').1 else path
  name.contains(".so.") or code_suffixes.any(suffix => name.ends_with(suffix))
}
