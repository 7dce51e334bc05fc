// This exists only to be proved. The build reads every nap command, as the help spells them.
part of commands

claim are_naps_read_as_typed

const are_naps_read_as_typed: Bool = [1, 2, 3, 4, 5].all(
  length => is_nap_of("nap {length}", length) and is_nap_of("n {length}", length)
)

fn is_nap_of(line: Str, length: NapLength) -> Bool {
  (plain, insistent) = (parse(line), parse("{line}!")) catch _ { return false }
  plain == :move(:nap(length), insists: false) and insistent == :move(:nap(length), insists: true)
}
