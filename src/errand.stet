// What the player can fetch in the day between two nights.
import ./wood { Kind }

// `kind` is none for the errand that brings no wood.
pub table Errand | load: Size | noun: Str          | kind: Kind? {
  twigs          | 6          | "bundles of twigs" | :twig
  logs           | 3          | "logs"             | :log
  branches       | 5          | "branches"         | :branch
  matches        | 2          | "matches"          | none
}
