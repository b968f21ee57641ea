pub table Platform | title: Str {
  ios              | "iOS"
  android          | "Android"
}
