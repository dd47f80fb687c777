stet 55 sha384:26ddffcae810c9e652173bd82c143449b901fbec22662ef3d37be99e9c436ea6b13803723d2f2c6d0cbd96cded67af8a

// A table may be in any folder, with its drafts beside it, and the technician chooses the editor.
limits src/main.stet
  may edit anything
  may run anything
  only src/editing may use user.any_editor
  only src/editing, src/draft may use files except files.read
