// Searches what stays for symbolic links, and for links in pages.
part of tracing

// It was followed from its page's folder, and if it starts with a slash, from each one above that.
spec fn was_followed(link: Str, folder: Str) -> Bool {
  every root: Text {
    if root == folder or (link.starts_with("/") and root != "" and is_above(root, folder)) {
      Atlas.follow(from: root, target: "./" + link) called
    }
  }
}

// A hold only covers one team, so a link that can't be followed mustn't end the search.
fn Tracer.follow_link(edit self, page: Spot, link: Str) {
  claim was_followed(link, parent_of(page.path))
  claim if spellings.is_whole(link) {
    Atlas.follow(from: parent_of(page.path), target: link) called
  }

  claim if Atlas.follow failed _ { @findings.hold_team_of(page) }

  folder = parent_of(page.path)
  roots: List<Str> = if link.starts_with("/") { possible_roots(folder) } else { [folder] }
  for at, root in roots {
    invariant @carries_on_from(old self) and @has_kept_trails()
    invariant if Atlas.follow failed _ { @findings.hold_team_of(page) }
    invariant every done in roots[..at] { Atlas.follow(from: done, target: "./" + link) called }

    _ = @follow(root, "./{link}", :linked(page.path)) catch e { @hold_unreadable(page, e) }
  }

  if spellings.is_whole(link) {
    _ = @follow(folder, link, :linked(page.path)) catch e { @hold_unreadable(page, e) }
  }
}

// `page` is the file, or a symbolic link to it.
fn Tracer.search_page(edit self, page: Spot, file: Spot) {
  claim if succeeds {
    any read_mentions(_, path, _) returned found {
      path == file.path
        and every link in found.links { Tracer.follow_link(page: page, link: link) called }
    }
  }

  name = if mentions.is_page(page.path) { page.path } else { file.path }
  loop {
    invariant @carries_on_from(old self) and @has_kept_trails()

    names_known = @atlas.names_known()
    links = read_mentions(@atlas, file.path, name, in_demo: false).links
    for link in links {
      invariant @carries_on_from(old self) and @has_kept_trails()
      invariant every done in links {
        _rest.has(done) or Tracer.follow_link(page: page, link: done) called
      }

      @follow_link(page, link)
    }

    if @atlas.names_known() == names_known { return }
  }
}

fn Tracer.search(edit self, spot: Spot) {
  // All that's in a folder is to be searched, apart from a candidate that has yet to be kept.
  claim if succeeds and spot.kind is :folder {
    any Atlas.children(_, folder) returned children {
      folder == spot.path
        and every child in children { @removable.has(child.path) or @to_search.has(child) }
    }
  }

  claim if succeeds and spot.kind is :link {
    Atlas.follow(from: parent_of(spot.path), target: name_of(spot.path)) returned _
  }

  // A page may be opened by way of a symbolic link, and its links then start from there.
  claim if succeeds and spot.kind is :link {
    any Atlas.follow(_, from, name) returned trail {
      from == parent_of(spot.path)
        and name == name_of(spot.path)
        and if trail.end is some(end)
            and end.kind is :file
            and (mentions.is_page(spot.path) or mentions.is_page(end.path)) {
              Tracer.search_page(page: spot, file: end) returned _
            } else {
              true
            }
    }
  }

  claim if succeeds and spot.kind is :file and mentions.is_page(spot.path) {
    Tracer.search_page(page: spot, file: spot) returned _
  }

  match spot.kind {
    :folder => {
      children = @atlas.children(spot.path)
      for at, child in reverse children {
        invariant every done in children[at..] { @removable.has(done.path) or @to_search.has(done) }

        if not @removable.has(child.path) { @to_search.push(child) }
      }
    }
    :link => {
      end = @follow(parent_of(spot.path), name_of(spot.path), :linked(spot.path)).end else return
      if end.kind is :file and (mentions.is_page(spot.path) or mentions.is_page(end.path)) {
        @search_page(spot, end)
      }
    }
    :file if mentions.is_page(spot.path) => @search_page(spot, spot)
    else => {}
  }
}
