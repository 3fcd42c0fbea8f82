// The slow way that the tests' models find what's connected. It shares nothing with the program.

// The posts that are reached by spreading out from one, along these links in either direction.
pub fn reached<Post: Key + Copy>(start: Post, links: [(Post, Post)]) -> Set<Post> {
  var posts = Set.of([start])
  for _ in links {
    for (a, b) in links {
      if posts.has(a) or posts.has(b) { posts.extend([a, b]) }
    }
  }

  posts
}

expect reached(1, [(4, 3), (5, 6), (2, 3), (2, 1)]) == Set.of([1, 2, 3, 4])
