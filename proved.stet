// Stet looks for a file of this name, and proves what it imports along with the package. Without
// it, an importer's `stet prove deps` would leave out these rules, which nothing else imports.
import ./claims/several_calls
