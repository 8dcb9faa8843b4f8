My       adjective  son
son      subject    reads
reads    verb
books.   object     reads
