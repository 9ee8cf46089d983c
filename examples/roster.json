{
  "sectors": {
    "west": ["01-02N 103-30E", "01-02N 103-45E", "01-18N 103-45E", "01-18N 103-30E"],
    "central": ["01-02N 103-45E", "01-10N 103-52E", "01-18N 103-52E", "01-18N 103-45E"],
    "east": ["01-10N 103-52E", "01-14N 104-22E", "01-24N 104-22E", "01-18N 103-52E"]
  },
  "officers": {
    "tan": ["west", "central"],
    "nair": ["east"]
  }
}
