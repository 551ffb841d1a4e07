// Whoever joins by themselves is a customer contact with no company, and so sees nothing.
pub table Role | label: Str {
  customer     | "Customer contact"
  splicer      | "Splicer"
  officer      | "Duty officer"
  admin        | "Admin"
}
